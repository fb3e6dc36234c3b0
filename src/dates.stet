// When a plan finishes, and whether that's in time.
part of plan

// The working days by which the plan misses the deadline. It's negative if there are days to spare.
pub fn Plan.days_late(self) -> Int {
  claim result
    == @schedule.length
      - workdays.working_days_through(@project.workdays, @project.listing.deadline)

  @schedule.length - @project.days_available()
}

pub fn Plan.fits(self) -> Bool { @days_late() <= 0 }

// A plan fits just when it has no work, or its finish date isn't after the deadline.
pub proof fn fits_by_its_dates(plan: Plan) {
  claim if plan.finish_date() returns finish {
    plan.fits() == if finish is some(date) { date <= plan.project.listing.deadline } else { true }
  }

  deadline = plan.project.listing.deadline
  if plan.finish_date() returns some(date) {
    workdays.is_in_time(plan.project.workdays, plan.schedule.length - 1, date, deadline)
  }
}

// The date of the last day of work, if `saving` days came off the plan. It's none if no work's
// left.
pub fn Plan.finish_date(self, saving: Int = 0) -> Date? {
  claim (result is none) == (@schedule.length <= saving)
  claim if result is some(date) {
    workdays.is_date_of_day(@project.workdays, @schedule.length - saving - 1, date)
  }

  if @schedule.length <= saving { return none }
  @project.date_of_day(@schedule.length - saving - 1)
}
