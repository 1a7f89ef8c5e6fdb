// The rules that every saved change has to follow, table by table, for `State.rules`. A change that
// breaks one saves nothing, and `proved require` has `stet prove` show that no change does. The
// rules about the points themselves are claims on Diagram.
import server/saved_state { Tx }
import ./blank_text { is_all_blank }
import ./changes
import ./direction_marks { is_in_typed_order }
import ./roles { Role }
import ./state { State }

pub fn check_people(before: State, after: State, edit tx: Tx) {
  var holds = tx.keeps_rule(
    "a colleague changes no directory entry",
    tx.role >= Role.head.rank() or after.people.all_changes(before.people, (_, _, _) => false),
  )
  proved require holds

  holds = tx.keeps_rule(
    "only an admin renames someone who is in a diagram",
    tx.role >= Role.admin.rank() or after.people.all_changes(before.people, (id, was, now) => {
      (some(earlier), some(later)) = (was, now) else return true
      later.name == earlier.name or not after.is_in_a_diagram(id)
    }),
  )
  proved require holds

  holds = tx.keeps_rule(
    "nobody takes another's name and department",
    after.people.all_changes(before.people, (id, was, now) => {
      key = now?.chosen_by() else return true
      was?.chosen_by() == some(key)
        or after.people
          .all_with_key(it => it.chosen_by, key)
          .keys()
          .all(holder_id => holder_id == id)
    }),
  )
  proved require holds

  // This one is checked on every save, but isn't proved.
  tx.guard_rule(
    "a name and a department are shown in the order they're typed",
    after.people.all_new_values(before.people, it => it.name, name => is_in_typed_order(name))
      and after.people.all_new_values(
        before.people,
        it => it.department,
        text => is_in_typed_order(text),
      ),
  )

  holds = tx.keeps_rule(
    "nobody is given a blank name",
    after.people.all_new_values(before.people, it => it.name, name => not is_all_blank(name)),
  )
  proved require holds
}

pub fn check_commendations(before: State, after: State, edit tx: Tx) {
  earlier = before.commendations
  later = after.commendations

  var holds = tx.keeps_rule(
    "no blank title or note is written",
    later.all_changes(earlier, (_, was, now) => changes.adds_no_blank_words(was, now)),
  )
  proved require holds

  holds = tx.keeps_rule(
    "only a head posts a commendation, in their own name",
    later.all_changes(earlier, (_, was, now) => changes.is_posted_fairly(was, now, tx)),
  )
  proved require holds

  holds = tx.keeps_rule(
    "nobody passes on another's points, or undoes a pass",
    later.all_changes(earlier, (_, was, now) => changes.only_adds_own_passes(was, now, tx)),
  )
  proved require holds

  holds = tx.keeps_rule(
    "a pass is dated when it's made",
    later.all_changes(earlier, (_, was, now) => changes.dates_new_passes_now(was, now, tx)),
  )
  proved require holds

  holds = tx.keeps_rule(
    "only its writer rewords something",
    later.all_changes(earlier, (_, was, now) => changes.only_changes_own_words(was, now, tx)),
  )
  proved require holds

  holds = tx.keeps_rule(
    "a commendation is marked just when it's reworded after a pass",
    later.all_changes(earlier, (_, was, now) => changes.marks_late_rewording(was, now, tx)),
  )
  proved require holds

  holds = tx.keeps_rule(
    "only a head rewords or withdraws a commendation",
    tx.role >= Role.head.rank()
      or later.all_changes(earlier, (_, was, now) => changes.leaves_heads_part(was, now)),
  )
  proved require holds

  holds = tx.keeps_rule(
    "only its head withdraws a commendation, within a week and before any pass",
    later.all_changes(earlier, (_, was, now) => changes.is_withdrawn_fairly(was, now, tx)),
  )
  proved require holds

  holds = tx.keeps_rule(
    "points go only to colleagues who haven't left",
    later.all_changes(earlier, (_, was, now) => changes.only_adds_colleagues(was, now, after)),
  )
  proved require holds

  holds = tx.keeps_rule(
    "only its recipient keeps a waiting commendation, for good and moving no points",
    later.all_changes(earlier, (_, was, now) => changes.is_kept_fairly(was, now, tx, before)),
  )
  proved require holds
}

pub fn check_reminders(before: State, after: State, edit tx: Tx) {
  var holds = tx.keeps_rule(
    "a reminder is only added as its commendation is posted",
    after.reminders.all_changes(before.reminders, (key, was, now) => {
      was is not none
        or now is none
        or (not before.commendations.has(key.1) and after.commendations.has(key.1))
    }),
  )
  proved require holds

  holds = tx.keeps_rule(
    "a reminder's time is set once, to 168 hours later",
    after.reminders.all_changes(
      before.reminders,
      (key, was, now) => changes.is_timed_fairly(key.0, was, now, tx),
    ),
  )
  proved require holds
}
