// Whether a plan would still fit with a cut feature put back.
part of plan

// Working out a plan for each cut takes the square of their number in searches, and with more cuts
// than this that can be minutes.
const max_cuts_to_try = 10

// Whether a plan has room for a feature that was cut.
pub type Room = enough | too_little | unknown

// Whether the plan would fit with this feature put back. To work that plan out takes a search for
// each cut, but nearly always one search settles it, since no plan is longer than what that finds
// or shorter than its bound. If it doesn't, and there are many cuts, it's left unknown.
pub fn Plan.room_for(self, feature: Size) -> Room {
  require feature < @extents.size, @extents[feature] is not :full
  claim if @with_put_back(feature) returns after {
    match result {
      :enough => after.fits()
      :too_little => not after.fits()
        or schedule_for(@project, after.extents).lower_bound > @project.days_available()
      :unknown => @cuts().size > max_cuts_to_try
    }
  }

  var extents = copy @extents
  extents[feature] = :full
  searched = schedule_for(@project, extents)
  if searched.length <= @project.days_available() { return :enough }
  if searched.lower_bound > @project.days_available() { return :too_little }
  if @cuts().size > max_cuts_to_try { return :unknown }
  if @with_put_back(feature).fits() { :enough } else { :too_little }
}
