// Notes that the tests of the rules and of the page both use.

// The sentence from SPEC.md.
pub const brief = "Dana will send the budget by next Friday, and I'll review it two days later."

// Three open actions, and three that a follow-up mustn't carry.
pub const first_notes = "Dana will send the budget by next Friday, and I'll review it two days later. Priya will book the hall in three weeks. Tom will call the bank tomorrow (done). Tom will order the cake (cancelled). Will Dana hire a band?"
