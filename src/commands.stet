// The requests that write. Each edits a draft of the State, which is discarded if it's rejected.
import ./batches { Progress }
import ./delivery
import ./household { Name }
import ./posts { Draft, Post, PostId }
import ./protocol { Command }
import ./queries
import ./rejection { Rejection }
import ./state { CopyKey, State }
import ./withdrawal

// Makes one change for a command. Once the command is done, it returns the reply.
pub fn run(
  edit state: State,
  caller: Name,
  command: Command,
  family: [Name],
  now: Moment,
) -> Progress<Text> fails Rejection {
  // A household's timetable only changes by a setting of its own.
  claim every name: Name {
    if name != caller or command is not :set(_) {
      identical(state.households.row(name), (old state).households.row(name))
    }
  }

  claim if succeeds and command is :set(setting) {
    state.household(caller).differs_by((old state).household(caller), setting)
  }

  // An Eid stays until its household asks to change it, or gives another start date.
  claim if (old state).household(caller).eid is some(eid)
      and command is not :set(:eid(_) | :no_eid) {
    state.household(caller).eid == eid
      or state.household(caller).ramadan?.first != (old state).household(caller).ramadan?.first
  }

  claim if command is :post(draft) {
    succeeds == delivery.is_acceptable(old state, caller, draft, family, now)
  }

  claim if succeeds and command is :post(draft) {
    state.has_published(old state, Post { sender: caller, sent: now, draft }, family)
  }

  // Whatever one of the family posts goes to somebody, if it's accepted.
  claim if succeeds and command is :post(_) and family.has(caller) {
    any reader in family {
      state.has_copy((reader, PostId((old state).posts.size() + 1)))
    }
  }

  // An answer that's accepted goes to the household that it's for.
  claim if succeeds and command is :post(Draft { parent: some(parent), .. }) {
    every writer in family {
      if writer != caller and (old state).posts.row(parent)?.sender == writer {
        state.has_copy((writer, PostId((old state).posts.size() + 1)))
      }
    }
  }

  // A copy is only withdrawn by the household that sent it, and by asking for that.
  claim every key: CopyKey {
    if (old state).is_valid() and state.withdrawn.has(key) and not (old state).withdrawn.has(key) {
      state.posts.row(key.1)?.sender == caller
        and command is :withdraw(id)
        and withdrawal.is_in_thread(old state, key.0, key.1, id)
    }
  }

  // Each change takes all or none of a reader's held thread, so nothing can come between its parts.
  claim if command is :withdraw(id) and (old state).is_valid() {
    withdrawal.keeps_threads_whole(old state, state, id)
  }

  claim if command is :withdraw(id) { succeeds == ((old state).posts.row(id)?.sender == caller) }

  claim if succeeds and result is :done(_) and command is :withdraw(id) and (old state).is_valid() {
    every reader: Name {
      if state.held.has((reader, id)) { withdrawal.is_answered(old state, caller, reader, id) }
    }
  }

  // These are what `State.rules` needs.
  claim if (old state).is_valid() and (old state).has_alarms(now) { state.has_alarms(now) }
  claim state.follows_from(old state, now)

  match command {
    :set(setting) => {
      var household = state.household(caller)
      household.apply(setting)
      state.households.put(caller, household)
      delivery.settle(edit state, caller, now)
      :done("OK\n")
    }
    :post(draft) => {
      id = delivery.publish(edit state, caller, draft, family, now)
      :done(queries.list_copies(state, id, family, now))
    }
    :withdraw(id) => {
      if withdrawal.withdraw(edit state, caller, id, now) is :run_again { return :run_again }
      :done(queries.list_copies(state, id, family, now))
    }
  }
}
