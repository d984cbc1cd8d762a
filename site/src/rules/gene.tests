import ../invented/design { invented_sampling }
import ./samples { Sample }

fn gene_with(reads: Reads) -> Gene { Gene { locus: "g", reads } }

test "a gene is active with ten reads in two samples, and not with less" {
  expect gene_with([0, 0, 10, 0, 0, 0, 0, 0, 0, 0, 0, 10]).is_active()
  expect not gene_with([0, 0, 5000, 0, 0, 0, 0, 0, 0, 0, 0, 9]).is_active()
  expect not gene_with([9, 9, 9, 9, 9, 9, 9, 9, 9, 9, 9, 9]).is_active()
}

test "a curve is the log2 change since day 0, and stops at 64-fold" {
  gene = gene_with([99, 199, 399, 49, 24, 149, 99, 6399, 4_000_000_000, 0, 100, 98])
  expect gene.curve(invented_sampling) == [0, 100, 200, -100, -200, 58, 0, 600, 600, -600, 1, -1]
}

test "a level is the nearest hundredth of a doubling, from day 0" (before: u32, after: u32) {
  curve = gene_with([before] + List.filled(11, after)).curve(invented_sampling)
  change = (F64(after) + 1.0) / (F64(before) + 1.0)
  level = curve[11]
  expect curve == [0] + List.filled(11, level)
  expect level == 600 or change <= ((F64(level) + 0.500001) / 100.0).exp2()
  expect level == -600 or change >= ((F64(level) - 0.500001) / 100.0).exp2()
}

test "a peak is the true level that's furthest from day 0, and the earlier of two equal ones" {
  expect gene_with([127, 9000, 0, 127, 127, 127, 127, 127, 127, 127, 16383, 0])
      .peak(invented_sampling)
    == Peak { time: 2, true_level: -700 }
  expect gene_with([0, 0, 0, 0, 0, 0, 0, 0, 0, 0, 100, 4_294_967_295]).peak(invented_sampling)
    == Peak { time: 11, true_level: 3200 }
  expect gene_with(List.filled(12, u32(50))).peak(invented_sampling)
    == Peak { time: 0, true_level: 0 }
}

test "reads are divided by depth, and then each time's replicates are averaged" {
  samples = [(0, 1.0), (1, 2.0), (0, 0.5), (2, 4.0), (1, 1.0)].map(((time, depth)) => Sample {
    time,
    depth,
  })

  sampling = Sampling { times: ["wet", "dry", "+1 d"], samples }

  // The means are 99, 399 and 24.
  expect gene_with([98, 1400, 50, 96, 98]).true_levels(sampling) == [0, 200, -200]
}
