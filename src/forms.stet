// What has been typed into a dialog, and the change that it asks for.
import time { Date }
import unicode
import ./editing { Change, Refusal }
import ./listing { Listing }

pub data DatesForm { start: Text, deadline: Text }

pub type Form = dates(DatesForm)

pub fn for_dates(listed: Listing) -> Form {
  :dates(DatesForm { start: "{listed.start}", deadline: "{listed.deadline}" })
}

pub fn Form.change(self) -> Change {
  match self {
    :dates(form) => :set_dates(read_date("start", form.start), read_date("deadline", form.deadline))
  }
}

fn read_date(what: Str, typed: Str) -> Date {
  Date.read(unicode.trim(typed))
    else fail Refusal { message: "Write the {what} as a date like 2027-02-19." }
}
