import ../rules/steps { Sense }

// No guess is right for every name, so the designer has to see it.
test "the preview names just the statistics that will be rated as rates, or as faults" (
  senses: List<Sense>,
) {
  var recipe = Recipe {}
  names = List.filled_by(min(senses.size, 5) + 1, i => "s{i}")
  for i, sense in senses.first_items(5) { recipe.senses[names[i]] = sense }

  text = "Player,Min,{names.join(",")}\nAda,90{",1".repeat(names.size)}"
  :readable(findings, _) = try_table(text, none, recipe).0 else panic("it can be read")
  as_rates = findings.first_where(finding => finding.starts_with("Already a rate:")) else ""
  as_faults = findings.first_where(finding => finding.starts_with("Less is better:")) else ""
  for name in names {
    expect recipe.sense(name)
      == Sense { is_rate: as_rates.contains(name), is_lower_better: as_faults.contains(name) }
  }
}
