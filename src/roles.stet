// Each role may do all that the lower ones may.

pub const member = 0     // writes and reads
pub const volunteer = 1  // connects tags
pub const admin = 2      // appoints volunteers
