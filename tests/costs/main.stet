// Runs the large case that it's given, which checks its own answers, time and peak memory. With no
// argument, it lists the cases.
import ./long_lists
import ./repeats
import ./versions

type Case =
  | totals
  | by_turns
  | cut_lists
  | shared_table
  | fewer_cleanups
  | reversed_cleanups
  | replaced_rows
  | shortened_lists
  | key_for_each_row
  | one_key_for_all
  | rows_at_last_level
  | skipped_rows
  | edited_table
  | quotes

fn run(case: Case) {
  match case {
    :totals => repeats.totals_read_a_disposed_discount()
    :by_turns => repeats.effects_read_disposed_signals_by_turns()
    :cut_lists => repeats.rows_stop_after_reading_a_disposed_discount()
    :shared_table => repeats.rows_share_a_table_by_its_signal()
    :fewer_cleanups => repeats.skippable_effect_gives_fewer_cleanups()
    :reversed_cleanups => repeats.skippable_effect_reverses_its_cleanups()
    :replaced_rows => long_lists.replaced_rows_leave_nothing()
    :shortened_lists => long_lists.shortened_lists_leave_nothing()
    :key_for_each_row => long_lists.long_list_is_quick(1, at => "row {at}")
    :one_key_for_all => long_lists.long_list_is_quick(1, _ => "row")
    :rows_at_last_level => long_lists.long_list_is_quick(999, at => "row {at}")
    :skipped_rows => long_lists.skipping_is_quick()
    :edited_table => versions.edit_each_row()
    :quotes => versions.look_up_each_quote()
  }
}

fn main() {
  match Env.args() {
    [] => for case in Case.all { Console.print(case.name) }
    [name] => run(Case.from_name(name) else panic("there's no such case"))
    else => panic("name one case")
  }
}
