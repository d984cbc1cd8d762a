import ../rules/boxes { TimeBox, select }
import ../rules/enrichment { rank_functions }
import ../rules/ids { ids_below }

test "an experiment has thousands of active and silent genes, each with its own name and place" {
  study = invent(each(1, 9999))
  genes = study.background + study.silent
  expect genes.size == 6000 and 1200 < study.silent.size < 1450
  expect Set.of(genes.map(gene => gene.locus)).size == 6000
  expect Set.of(genes.map(gene => gene.name())).size == 6000
  expect genes.map(place_of).all(it => it.kilobase < study.chromosomes[it.chromosome].length)
}

test "a seed always gives the same genes, and another seed gives others" {
  first = invent(7).background
  expect invent(7).background == first and invent(8).background != first
}

test "a planted response is found" {
  study = invent(1)
  down = select(study.curves, [TimeBox { first: 5, last: 6, low: -600, high: -300 }])
  best = rank_functions(study, Set.of(down))[0]
  expect study.hierarchy.name(best.function) == "photosynthesis" and best.is_significant()
}

test "genes picked at random give a false lead no more than one time in twenty" {
  set_time_limit(120s)
  study = invent(1)
  genes = ids_below(study.background.size)
  var rng = random.new(5), false_leads = 0
  for _ in 0..1000 {
    best = rank_functions(study, Set.of(rng.sample(genes, 200)))[0]
    if best.is_significant() { false_leads += 1 }
  }

  expect false_leads <= 50
}
