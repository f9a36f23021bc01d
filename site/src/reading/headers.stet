// What a table's column headers mean.
import unicode
import ../rules/steps { Sense }
import ./spelling { tidy }

pub table Role | label: Str | names: Str {
  player       | "Player"   | "player|name|player name"
  born         | "Born"     | "born|year of birth|birth year"
  id           | "ID"       | "id|player id"
  position     | "Position" | "pos|position"
  club         | "Club"     | "club|team|squad|tm"
  league       | "League"   | "league|lg|comp|competition|division"
  // In football "MP" is matches played, so it's the last resort.
  minutes      | "Minutes"  | "min|mins|minutes|minutes played|mins played|toi|mp"
  rating       | "Rating"   | "rating|overall|ovr|last year"
}

// A header's words, so that "Min." and "player_id" are known too.
fn header_key(header: Str) -> Text {
  key = unicode.name_key(header).replace("_", " ")
  tidy(unicode.trim_where(key, c => c is '.' | ':'))
}

// The column that has this role. An earlier name in the table above wins.
pub fn find(headers: [Text], role: Role) -> Size? {
  keys = headers.map(header => header_key(header))
  for name in role.names.split('|') {
    if keys.find_where(key => key == name) is some(at) { return at }
  }

  none
}

// Whether a header of minutes might mean matches played.
pub fn may_be_matches(header: Str) -> Bool { header_key(header) == "mp" }

// Whether a column says who a player is or how often he played, and not how well.
pub fn is_about_the_player(header: Str) -> Bool {
  key = header_key(header)
  Role.all.any(role => is_among(key, role.names))
    or is_among(key, "|#|rk|rank|no|age|season|year")
    or is_among(key, "apps|appearances|matches|games|gp|gs|starts|90s|pld|played")
    or is_among(key, "matches played|matches started|games played|games started")
}

// Leagues abbreviate differently, and these have to land in the same column.
pub fn stat_name(header: Str) -> Text {
  match unicode.name_key(header) {
    "gls" => "Goals"
    "ast" => "Assists"
    "tkl" => "Tackles"
    "int" => "Interceptions"
    "kp" => "Key passes"
    "ga" => "Conceded"
    "fls" => "Fouls"
    "err" => "Errors"
    else => header
  }
}

// What a header row says, without the ways in which two can differ and say the same.
pub fn meanings(headers: [Text]) -> List<Text> {
  last = headers.find_last_where(header => not header.is_empty()) else return []
  var all = headers[..last + 1].map(header => unicode.name_key(stat_name(tidy(header))))
  for role in Role.all {
    if find(headers, role) is some(at) { all[at] = role.label }
  }

  all
}

pub fn is_percentage(key: Str) -> Bool {
  ["%", "pct", "percent", "accuracy"].any(mark => key.contains(mark))
}

// A first guess at how to read a statistic, which the designer can change.
pub fn guess_sense(key: Str) -> Sense {
  Sense { is_rate: names_a_rate(key), is_lower_better: names_a_fault(key) }
}

// "Per" and "rate" have to be whole words, since "keeper" and "accurate" have them too.
fn names_a_rate(key: Str) -> Bool {
  is_percentage(key)
    or ["/", "avg", "average"].any(mark => key.contains(mark))
    or has_word(key, "per|per90|p90|rate|ratio")
}

// A foul that he drew, or a turnover that he forced, is someone else's fault.
fn names_a_fault(key: Str) -> Bool {
  marks = ["conceded", "against", "error", "foul", "card", "crd", "turnover", "lost"]
  (marks.any(mark => key.contains(mark))
      or key is "tov" | "pf"
      or (has_word(key, "own") and has_word(key, "goal|goals")))
    and not has_word(key, "drawn|won|suffered|forced|fouled")
}

fn has_word(key: Str, words: Str) -> Bool {
  unicode
    .split_where(key, c => not (unicode.is_letter(c) or unicode.is_digit(c)))
    .any(word => is_among(word, words))
}

// Whether a club or a league such as "TOT", "2TM" or "3 Clubs" stands for a whole season.
pub fn is_total_label(cell: Str) -> Bool {
  key = label_key(cell)
  after_count = key[key.bytes.skip(0, digits)..]
  if after_count.size == key.size {
    return is_among(
      key,
      "tot|total|totals|all|combined|overall|season|both clubs|all clubs|all teams",
    )
      or is_among(key, "all leagues|all comps|all competitions")
      or key.starts_with("total ")
      or key.ends_with(" total")
  }

  is_among(after_count.trim(), "tm|tms|teams|clubs|squads|lg|lgs|leagues|comps")
}

// Whether a row with this for its player sums up the table.
pub fn is_footer_label(cell: Str) -> Bool {
  is_total_label(cell) or is_among(label_key(cell), "average|league average")
}

// A label's words, without the marks around them.
fn label_key(cell: Str) -> Text {
  key = unicode.name_key(cell).replace("(", "").replace(")", "")
  unicode.words(unicode.trim_where(key, unicode.is_punctuation_or_symbol)).join(" ")
}

const digits = ascii_set("0123456789")

fn is_among(key: Str, names: Str) -> Bool { names.split('|').any(name => name == key) }
