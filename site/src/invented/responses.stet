// The responses that are planted in every experiment.

pub data Response {
  genes: Size,

  // This is a typical gene's log2 change at each time.
  shape: List<F64>,

  // About half of its genes are from these families. With none, each experiment picks its own, so
  // that there's always something to find that isn't in the textbooks.
  families: List<Text> = [],
}

pub const responses: List<Response> = [
  // Cells protect themselves as the soil dries out.
  Response {
    genes: 230,
    shape: [0, 0.1, 0.4, 1.2, 2.6, 3.7, 4.2, 3.6, 1.6, 0.4, 0.1, 0],
    families: ["DHN", "GOLS", "PCS", "HSP", "APX", "BAM"],
  },
  // Abscisic acid raises the alarm within days.
  Response {
    genes: 150,
    shape: [0, 1.6, 2.7, 2.5, 1.6, 1.1, 0.9, 0.3, 0, -0.1, 0, 0],
    families: ["HAB", "NCED", "SLAC", "NAC", "CML"],
  },
  // Photosynthesis winds down, and is slow to return.
  Response {
    genes: 250,
    shape: [0, -0.1, -0.3, -0.9, -2, -3.1, -3.8, -3.6, -2.6, -1.3, -0.4, 0],
    families: ["LHC", "PSB", "PSA", "RBCS", "CHL", "GOX"],
  },
  // Growth stops early, and overshoots once there's water.
  Response {
    genes: 260,
    shape: [0, -0.9, -1.7, -2, -2.1, -2.1, -2.1, -1.8, -0.7, 1, 1.7, 1.1],
    families: ["EXPA", "XTH", "CYCB", "MCM", "SAUR", "RPL", "PIP"],
  },
  // Rewatering is a shock of its own.
  Response {
    genes: 150,
    shape: [0, 0, 0, -0.1, -0.1, -0.2, -0.2, 3.7, 2.5, 0.7, 0.1, 0],
    families: ["JAZ", "ERF", "PDH", "ABAH", "PR"],
  },
  // Some changes outlast the drought.
  Response {
    genes: 130,
    shape: [0, 0, 0.2, 0.6, 1.2, 1.9, 2.3, 2.4, 2.5, 2.5, 2.5, 2.5],
    families: ["DFR", "CER", "SGR", "CAD"],
  },
  Response { genes: 45, shape: [0, 0, 0, 0, -0.1, -0.1, -0.1, 0, 0.5, 2, 3.4, 3.9] },
  Response { genes: 45, shape: [0, 0, 0.1, 0.2, 0.4, 0.5, 0.6, -2.8, -3.3, -2.4, -1.8, -1.6] },
]

// These work in roots, flowers and seeds, so most of their genes are silent in a leaf.
pub const silent_families: List<Text> = ["RHD", "LBD", "MADS", "AMS", "PRK", "CRU"]
