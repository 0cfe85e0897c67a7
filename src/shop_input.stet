// What the user gives to `Shop.new`.
part of shop

// One visit of a job to a machine. The kind of work decides which changeovers apply. The job's
// next step can't start until `drying` after this one ends, but the machine is free at once.
pub data Step { machine: Text, duration: Int, kind: Text = "", drying: Int = 0 }

// A job takes its steps in the order of its route, and starts none before its release. The name is
// only a label.
pub data Job { name: Text, route: List<Step>, release: Int = 0 }

// The time that a machine needs between work of one kind and work of the next, in that direction.
pub data Changeover { from: Text, to: Text, time: Int }

// When a machine is free, and the kind that it's set up for. If that's none, its first operation
// needs no changeover.
pub data MachineState { machine: Text, free_at: Int = 0, set_up_for: Text? = none }
