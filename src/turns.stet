// Every change to the store is made here.
import error
import server/rules
import server/saved_state
import ./state { State, database }

pub fn change<T: Copy + Owned, E: Copy + Owned>(edit_state: saved_state.Edit<State, T, E>) -> T {
  run(() => database.change(rules.no_caller(), edit_state))
}

fn run<T: Owned, E: Copy>(attempt: fn() -> T fails E | error.Error) -> T { attempt() }
