// What a report or an explanation is made from, once it has all been read and checked.
import ./marks { Cohort }
import ./panel { Decisions }
import ./roll { Register }
import ./scheme { Course }

// The marks and the decisions each have an entry for every course, in the same order.
pub data Inputs<M> { courses: List<Course>, marks: M, decisions: List<Decisions> }

// The fast code takes the first of these, and the plain version takes the second.
pub type PackedInputs = Inputs<Register>
pub type PlainInputs = Inputs<List<Cohort>>
