// Claims that a fact holds at this point in a function, where its result can't show it.
pub inline fn holds(fact: ProofOnly<Bool>) {
  proved require fact
}
