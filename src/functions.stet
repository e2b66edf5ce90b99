// Finds the functions that a statement calls. Any function may change data, even in a SELECT, so
// we only rely on those that are built in and known not to, and those that the user vouches for.

import ./syntax { find_outer, keyword_at, list_start }
import ./tokens { Kind }

fn word_set(words: Str) -> Set<Text> { Set.of(words.words().map(word => copy word)) }

// Words that can come before a parenthesis, and that Postgres doesn't let a function be named.
const syntax_words = word_set("""
  all and any array as between case cast distinct else except exists from group grouping having in
  intersect lateral limit not offset on or row select some then to union using values when where
  """)

// These can name a function too, so it depends on where they stand.
const ambiguous_words = word_set("""
  by conflict cube filter ilike join like materialized over rollup set sets varying zone
  """)

// The words that can come just before a call, in a query or a change.
const value_leaders = word_set("""
  all and asymmetric between both by case distinct else escape first for from groups having ilike in
  join lateral leading like limit next offset on or placing range returning rows select similar
  symmetric then to trailing using variadic when where zone
  """)

// Built-in functions that change nothing, and give the same answer from one moment to the next.
const steady = word_set("""
  abs age array_agg array_append array_cat array_length array_position array_remove array_to_string
  ascii avg bool_and bool_or btrim cardinality ceil ceiling char_length chr coalesce concat
  concat_ws count cume_dist current_database current_schema current_setting date date_bin date_part
  date_trunc decode dense_rank div encode every exp extract first_value floor format format_type
  generate_series greatest initcap json_agg json_array_elements json_array_length json_build_array
  json_build_object json_each json_object_agg json_typeof jsonb_agg jsonb_array_elements
  jsonb_array_elements_text jsonb_array_length jsonb_build_array jsonb_build_object jsonb_each
  jsonb_each_text jsonb_extract_path jsonb_extract_path_text jsonb_object_agg jsonb_object_keys
  jsonb_path_exists jsonb_path_query jsonb_pretty jsonb_set jsonb_strip_nulls jsonb_typeof lag
  last_value lead least left length ln log lower lpad ltrim make_date make_interval make_timestamp
  max md5 min mod mode now nth_value ntile nullif octet_length overlay percent_rank percentile_cont
  percentile_disc pg_backend_pid pg_blocking_pids pg_column_size pg_database_size pg_get_indexdef
  pg_get_viewdef pg_indexes_size pg_is_in_recovery pg_relation_size pg_size_pretty pg_table_size
  pg_total_relation_size pg_typeof position power quote_ident quote_literal rank regexp_match
  regexp_matches regexp_replace regexp_split_to_array regexp_split_to_table repeat replace reverse
  right round row_number row_to_json rpad rtrim sha256 sign split_part sqrt starts_with stddev
  string_agg string_to_array strpos substr substring sum timezone to_char to_date to_json to_jsonb
  to_number to_timestamp to_tsquery to_tsvector translate trim trunc unnest upper variance version
  width_bucket
  """)

// Built-in functions that change no rows, but that a count can't stand in for.
const unsteady = word_set("clock_timestamp gen_random_uuid nextval pg_sleep random")

// The built-in functions that can return several rows, as of Postgres 15. A newer one is unknown.
const set_returning = word_set("""
  aclexplode generate_series generate_subscripts json_array_elements json_array_elements_text
  json_each json_each_text json_object_keys json_populate_recordset json_to_recordset
  jsonb_array_elements jsonb_array_elements_text jsonb_each jsonb_each_text jsonb_object_keys
  jsonb_path_query jsonb_path_query_tz jsonb_populate_recordset jsonb_to_recordset
  pg_available_extension_versions pg_available_extensions pg_config pg_cursor
  pg_event_trigger_ddl_commands pg_event_trigger_dropped_objects pg_extension_update_paths
  pg_get_backend_memory_contexts pg_get_catalog_foreign_keys pg_get_keywords
  pg_get_multixact_members pg_get_publication_tables pg_get_replication_slots
  pg_get_shmem_allocations pg_get_wal_resource_managers pg_hba_file_rules pg_ident_file_mappings
  pg_listening_channels pg_lock_status pg_logical_slot_get_binary_changes
  pg_logical_slot_get_changes pg_logical_slot_peek_binary_changes pg_logical_slot_peek_changes
  pg_ls_archive_statusdir pg_ls_dir pg_ls_logdir pg_ls_logicalmapdir pg_ls_logicalsnapdir
  pg_ls_replslotdir pg_ls_tmpdir pg_ls_waldir pg_mcv_list_items pg_options_to_table
  pg_partition_ancestors pg_partition_tree pg_prepared_statement pg_prepared_xact
  pg_show_all_file_settings pg_show_all_settings pg_show_replication_origin_status pg_snapshot_xip
  pg_stat_get_activity pg_stat_get_backend_idset pg_stat_get_progress_info
  pg_stat_get_recovery_prefetch pg_stat_get_slru pg_stat_get_subscription pg_stat_get_wal_senders
  pg_tablespace_databases pg_timezone_abbrevs pg_timezone_names regexp_matches regexp_split_to_table
  string_to_table ts_debug ts_parse ts_stat ts_token_type txid_snapshot_xip unnest
  """)

// None of those is taken for syntax. The build works this out, for the proof below.
const has_no_overlap: Bool =
  not set_returning.has_any(syntax_words) and not set_returning.has_any(ambiguous_words)

// Returns the first function that may change data.
pub fn first_unknown(kinds: [Kind], trusted: [Text]) -> Text? {
  first_call(kinds, name => not (steady.has(name) or unsteady.has(name) or trusted.has(name)))
}

// Returns the first function that may change data, or answer differently in a count.
pub fn first_uncountable(kinds: [Kind], trusted: [Text]) -> Text? {
  first_call(kinds, name => not (steady.has(name) or trusted.has(name)))
}

// Returns the first built-in function that can return several rows.
pub fn first_set_returning(kinds: [Kind], trusted: [Text]) -> Text? {
  claim if result is none {
    every at in 0..kinds.size { not calls_set_returning(kinds, at, trusted) }
  }

  prove has_no_overlap
  prove every name in set_returning { not syntax_words.has(name) and not ambiguous_words.has(name) }
  for at in 0..kinds.size {
    invariant every earlier in 0..at { not calls_set_returning(kinds, earlier, trusted) }

    name = called_at(kinds, at) else field_at(kinds, at) else continue
    if (set_returning.has(name) or name == quoted) and not trusted.has(name) { return name }
  }

  none
}

// Whether one that isn't trusted is called here by its bare name, and not named as a type or alias.
pub spec fn calls_set_returning(kinds: [Kind], at: Int, trusted: [Text]) -> Bool {
  kinds.get(at) is some(:word(name))
    and set_returning.has(name)
    and not trusted.has(name)
    and kinds.get(at + 1) is some(:symbol('('))
    and kinds.get(at - 1) is not some(:symbol('.') | :cast | :word("as" | "with" | "recursive"))
}

fn first_call(kinds: [Kind], is_wanted: fn(Text) -> Bool) -> Text? {
  for at in 0..kinds.size {
    if called_at(kinds, at) is some(name) and is_wanted(name) { return name }
  }

  none
}

// We don't look inside quotes, so all quoted names are the same to us.
const quoted = "\"…\""

fn called_at(kinds: [Kind], at: Size) -> Text? {
  if kinds.get(at + 1) is not some(:symbol('(')) { return none }
  name = try name_of(kinds[at])
  if kinds.get(at - 1) is some(:symbol('.')) {
    schema = try name_of(try kinds.get(at - 2))
    return if schema == "pg_catalog" { name } else { "{schema}.{name}" }
  }

  // These are followed by a type, or by a name with a list of its columns.
  is_declared =
    kinds.get(at - 1) is some(:cast) or keyword_at(kinds, at - 1) is "as" | "with" | "recursive"
  is_syntax =
    syntax_words.has(name) or (ambiguous_words.has(name) and is_syntax_here(kinds, at, name))
  if is_declared or is_syntax { none } else { name }
}

fn is_syntax_here(kinds: [Kind], at: Size, word: Str) -> Bool {
  match word {
    "cube" | "rollup" => is_grouping_item(kinds, at)
    "conflict" => is_conflict_clause(kinds, at)
    else => not can_begin_value(kinds, at)
  }
}

fn can_begin_value(kinds: [Kind], at: Size) -> Bool {
  // In `a NOT LIKE (b)`, it's what comes before the NOT that tells.
  var before: Int = at - 1
  while keyword_at(kinds, before) == "not" { before -= 1 }
  match kinds.get(before) {
    some(:word(_)) => value_leaders.has(keyword_at(kinds, before))
    some(:symbol(')')) => follows(kinds, list_start(kinds, before, []) - 1, "distinct", "on")
    some(:symbol(']') | :number | :string | :quoted_name) => false
    else => true
  }
}

fn is_grouping_item(kinds: [Kind], at: Size) -> Bool {
  start = list_start(kinds, at, ["by", "returning", "select"])
  is_in_sets =
    kinds.get(start - 1) is some(:symbol('(')) and follows(kinds, start - 1, "grouping", "sets")
  (at == start or kinds[at - 1] is :symbol(','))
    and (is_in_sets or follows(kinds, start, "group", "by"))
}

// A join's ON can be followed by a call, but that never leads to a DO NOTHING.
fn is_conflict_clause(kinds: [Kind], at: Size) -> Bool {
  keyword_at(kinds, at - 1) == "on"
    and find_outer(kinds, at, next => keyword_at(kinds, next) is "on" | "do") is some(end)
    and follows(kinds, end + 2, "do", "nothing")
}

fn follows(kinds: [Kind], at: Int, first: Str, second: Str) -> Bool {
  keyword_at(kinds, at - 2) == first and keyword_at(kinds, at - 1) == second
}

// Returns the f of (a).f or (a).b.f, which Postgres reads as a call unless there's such a field.
fn field_at(kinds: [Kind], at: Size) -> Text? {
  var start: Int = at
  while kinds.get(start - 1) is some(:symbol('.')) { start -= 2 }
  if kinds.get(start) is some(:symbol(')' | ']')) { name_of(kinds[at]) } else { none }
}

fn name_of(kind: Kind) -> Text? {
  match kind {
    :word(word) => word
    :quoted_name => quoted
    else => none
  }
}
