// Two files that are small enough to work out by hand, and the heading that other tests give
// their own files.

// A genes file's heading begins with this, and goes on with the time of each sample.
pub const gene_heading = "locus,name,chromosome,kilobase,labels"

pub const small_samples = "wet,wet,dry,dry,+1 d"

pub const small_functions = """
  function,parent
  dehydrins,drying
  dehydrins,protection
  drying,stress
  protection,stress
  stress,
  growth,

  """

// G1 to G6 rise when it's dry, G7 to G20 are steady, G21 is silent and G22 has no position. The
// second sample of each pair was sequenced twice as deeply.
pub fn small_genes() -> Text {
  var text = "{gene_heading},{small_samples}\n"
  for number in 1..=6 {
    text.add("G{number},,2A,500,dehydrins; drying,100,200,700,1800,100\n")
  }

  for number in 7..=20 {
    text.add("G{number},,7B,700000,growth,100,200,100,200,100\n")
  }

  text + "G21,,2A,900,dehydrins,0,9,0,40,0\nG22,,,,,10,10,0,0,0\n"
}
