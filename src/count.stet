// A number of things that the user asks for, in a workload or an option.
pub type Count = Int where 1 <= it <= u32.max_value(), "must be from 1 to 4294967295"
