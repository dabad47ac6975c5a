// The customer's needs. They're kept apart from the bicycle, so that nothing which replaces it, or
// undoes a change to it, can touch them.
import storage
import ./rules/needs { Budget, Hills, Needs }
import ./work

live kept = storage.slot("needs", Needs {})
pub live current = @kept.value

pub fn set_budget(budget: Budget?) {
  // These are the two ways for a control to change the bicycle or its locks, or to save them.
  claim never uses work.step
  claim never uses work.retrace

  @kept.change(it => it.budget = budget)
}

pub fn set_hills(hills: Hills) {
  claim never uses work.step
  claim never uses work.retrace

  @kept.change(it => it.hills = hills)
}
