// A command is all or nothing, whatever fails and whatever else is running.
import server/scenarios { check_all_or_nothing, check_concurrent }
import ./helpers { Action, mark_eleven, output, with_no_store, with_one_delivery, with_store }
import ./old_stores { fixed_ranking_store, prefer_morning, uncompared_store, with_old_store }

const whole_state: List<Text> = ["s log", "s query", "s disputes", "s verify"]

test "whatever fails, a command happens completely or not at all" with scenarios {
  set_time_limit(120s)
  action = each(Action.all.filter(it => it is not :query))
  with_one_delivery(() => check_all_or_nothing(action.arguments, reads: whole_state))
}

// This is the command that makes the folders sealed/ and blocks/.
test "whatever fails, the first delivery happens completely or not at all" with scenarios {
  set_time_limit(120s)
  with_store(() => check_all_or_nothing(Action.redeliver.arguments, reads: whole_state))
}

test "whatever fails, entries are withdrawn together or not at all" with scenarios {
  set_time_limit(120s)
  with_one_delivery(() => {
    _ = output(mark_eleven)
    _ = output("offset radar 5 --from 2027-01-01")
    check_all_or_nothing("s withdraw 2 3", reads: whole_state)
  })
}

test "whatever fails, a tolerance brings all of its disputes or none" with scenarios {
  set_time_limit(120s)
  with_old_store(
    uncompared_store,
    () => check_all_or_nothing(Action.tolerance.arguments, reads: whole_state),
  )
}

test "whatever fails, a preference changes all of its heights or none" with scenarios {
  set_time_limit(120s)
  with_old_store(
    fixed_ranking_store,
    () => check_all_or_nothing("s {prefer_morning}", reads: whole_state),
  )
}

test "whatever fails, init can be run again" with scenarios {
  with_no_store(() => check_all_or_nothing("s init a b c", reads: ["s log"]))
}

test "two commands at once act as if one ran after the other" (first: Action, second: Action)
    with scenarios {
  set_time_limit(120s)
  with_one_delivery(() => check_concurrent(first.arguments, second.arguments, reads: whole_state))
}

test "a tolerance and another command at once agree on the disputes" with scenarios {
  set_time_limit(120s)
  other = each("s disputes", "s withdraw 4", "s tolerance 50 --from 2027-01-01")
  with_old_store(
    uncompared_store,
    () => check_concurrent(Action.tolerance.arguments, other, reads: whole_state),
  )
}

test "a preference and another command at once agree on the series" with scenarios {
  set_time_limit(120s)
  other = each("s query", "s {prefer_morning}", "s {prefer_morning.replace("float", "pressure")}")
  with_old_store(
    fixed_ranking_store,
    () => check_concurrent("s {prefer_morning}", other, reads: whole_state),
  )
}

test "of two inits at once, one wins" with scenarios {
  with_no_store(() => check_concurrent("s init a b c", "s init c b a", reads: ["s log"]))
}
