// A program's position in `Programs.all`. It stands for the same name through any reloads.
pub type ProgramId = Size

// One connection to the control socket. No two ever get the same.
pub type ClientId = Int
