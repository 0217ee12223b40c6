// The kept plans, which are saved in the browser and are the same in every tab. They have a slot
// of their own, so damage to the drill's save can't reach them, nor damage to theirs the drill.
import storage
import ../rules/plans { Plan, Plans }

live store = storage.slot("plans", Plans(), shows_notice: false)

pub live all = @store.value.all
pub live is_unreadable = @store.is_unreadable
pub live are_unsaved = @store.has_failed

pub fn add(plan: Plan) { @store.change(it => it.add(plan)) }

pub fn replace(plan: Plan) { @store.change(it => it.replace(plan)) }

pub fn delete(name: Str) { @store.change(it => it.delete(name)) }
