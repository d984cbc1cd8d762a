fn gene_with(reads: Reads) -> Gene { Gene { code: "g", reads } }

test "a gene is active with ten reads in two samples, and not with less" {
  expect gene_with([0, 0, 10, 0, 0, 0, 0, 0, 0, 0, 0, 10]).is_active()
  expect not gene_with([0, 0, 5000, 0, 0, 0, 0, 0, 0, 0, 0, 9]).is_active()
  expect not gene_with([9, 9, 9, 9, 9, 9, 9, 9, 9, 9, 9, 9]).is_active()
}

test "a curve is the log2 change since day 0, and stops at 64-fold" {
  gene = gene_with([99, 199, 399, 49, 24, 149, 99, 6399, 4_000_000_000, 0, 100, 98])
  expect gene.curve() == [0, 100, 200, -100, -200, 58, 0, 600, 600, -600, 1, -1]
}
