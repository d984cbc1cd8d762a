import ../invented/experiment { invent }

// Enter picks the first match, so a name that lost to a longer one could never be followed.
test "every function's whole name finds that function first, in any case" {
  set_time_limit(2m)
  study = invent(1)
  for id, label in study.hierarchy.labels {
    expect search(study, label.name.upper_ascii())[0]
      == Match { name: label.name, target: :function(id) }
  }
}

test "a gene's name or locus finds that gene first, and a silent one has no id to pin" {
  set_time_limit(2m)
  study = invent(1)
  for id in 0..study.background.size by 100 {
    gene = study.background[id]
    expect search(study, gene.name())[0].target == :active_gene(id)
    expect search(study, gene.locus).map(it => it.target) == [:active_gene(id)]
  }

  for at in 0..study.silent.size by 100 {
    expect search(study, study.silent[at].name())[0].target == :silent_gene
  }

  expect search(study, " ").is_empty() and search(study, "dr1g").size == 8
}
