// Why a probe ended without a report, or a comparison without a result.
pub type Problem =
  | step_not_positive
  | no_stays              // The grid, or its longest stay, is shorter than one step.
  | too_wide              // The seconds from start to end don't fit in 64 bits.
  | negative_leg          // The shortest leg is less than zero.
  | negative_limit        // The limit on the number of stays is less than zero.
  | negative_retries      // The number of retries is less than zero.
  | too_many_stays(Int?)  // It holds their number, if that fits in 64 bits.
  | saving_too_large      // An oddity's saving doesn't fit in 64 bits, which takes negative fees.
  | stopped               // The fee function answered `stop`, or the search was stopped.
  | mismatch(Mismatch)    // Two reports can't be compared.
  | change_too_large      // A rise or a cut doesn't fit in 64 bits, which takes negative fees.

// What differs between two reports, once their settings are rounded to whole steps.
pub type Mismatch = start | step | end | longest_stay | shortest_leg
