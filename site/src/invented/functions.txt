response to stress
  response to water deprivation
    desiccation tolerance | family LEA
    cellular response to drying | family DHN | with desiccation tolerance
    stomatal closure | family SLAC
    drought recovery | family REC
  response to salt
    sodium export | family SOS
  osmotic adjustment | under response to water deprivation | under response to salt
  response to heat
    heat acclimation | family HSFA
  response to cold
    cold acclimation | family CBF
  response to oxidative stress
    hydrogen peroxide removal | family APX | with peroxidase activity
    glutathione conjugation | family GSTU
    superoxide removal | family SOD
  response to wounding | family WIP
  response to low oxygen | family HRE
  defense response
    defense against fungi | family CHI
    defense against bacteria | family PR
    immune receptor signaling | family NLR
signaling
  hormone signaling
    abscisic acid response
      abscisic acid signaling | family HAB | under response to water deprivation | with protein dephosphorylation
      abscisic acid biosynthesis | family NCED
      abscisic acid breakdown | family ABAH
    auxin response | family SAUR
    jasmonate response | family JAZ | with response to wounding
    ethylene response | family ERF
    cytokinin response | family ARR
    gibberellin response | family GASA
    brassinosteroid response | family BZR
  calcium signaling | family CML
  kinase cascade | family MPK | with protein phosphorylation
  circadian rhythm | family PRR
  light perception | family PHY
energy
  photosynthesis
    light reactions
      light harvesting | family LHC | with chlorophyll binding
      photosystem II assembly | family PSB
      photosystem I assembly | family PSA
    carbon fixation | family RBCS | with Calvin cycle
    Calvin cycle
    photorespiration | family GOX
  respiration
    glycolysis | family PFK
    citric acid cycle | family IDH
    mitochondrial electron transport | family COX
    alternative respiration | family AOX
metabolism
  sugar metabolism
    starch breakdown | family BAM
    starch synthesis | family GBS
    sucrose metabolism | family SUS
    raffinose biosynthesis | family GOLS | under osmotic adjustment
    trehalose biosynthesis | family TPS | under osmotic adjustment
  amino acid metabolism
    proline metabolism
      proline biosynthesis | family PCS | under osmotic adjustment
      proline breakdown | family PDH | under drought recovery
    branched amino acid breakdown | family BCAT
    nitrate assimilation | family NIA
    sulfate assimilation | family APR
  lipid metabolism
    fatty acid synthesis | family KAS
    fatty acid oxidation | family ACX
    wax biosynthesis | family CER | with cuticle development
    membrane lipid remodeling | family PLD
  pigment metabolism
    chlorophyll biosynthesis | family CHL
    chlorophyll breakdown | family SGR | with leaf senescence
    carotenoid biosynthesis | family PSY
    anthocyanin biosynthesis | family DFR | with flavonoid biosynthesis
  specialized metabolism
    flavonoid biosynthesis | family CHS
    terpene biosynthesis | family TES
    glucosinolate biosynthesis | family MAM
transport
  water transport | family PIP | with water channel activity
  ion transport
    potassium uptake | family HAK
    phosphate uptake | family PHT
    iron uptake | family IRT
    vacuolar sodium storage | family NHX | under response to salt
  sugar transport | family SWEET
  amino acid transport | family AAP
  lipid transfer | family LTP
  vesicle traffic
    endocytosis | family CLC
    secretion | family EXO
protein life cycle
  protein synthesis
    translation | family RPL | with ribosome structure
    ribosome assembly | family NOP | with rRNA processing
    tRNA charging | family ARS
  protein folding | family HSP | with unfolded protein binding | with heat acclimation
  protein modification
    protein phosphorylation | family CPK
    protein dephosphorylation
    protein glycosylation | family GALT
  protein breakdown
    ubiquitin tagging | family PUB
    proteasome assembly | family RPN
    autophagy | family ATG
gene regulation
  transcription control
    transcription activation | family NAC | with DNA binding
    transcription repression | family TPL
  chromatin organization
    nucleosome assembly | family HTA
    DNA methylation | family CMT
  RNA processing
    RNA splicing | family SR
    rRNA processing
    small RNA silencing | family AGO
growth
  cell division
    DNA replication | family MCM
    mitosis | family CYCB | with microtubule movement
    DNA repair | family RAD
  cell expansion
    cell wall loosening | family EXPA
  cell wall building
    cellulose synthesis | family CESA
    pectin modification | family PME
    xyloglucan remodeling | family XTH | under cell expansion
    lignin biosynthesis | family CAD | under specialized metabolism
  cytoskeleton
    microtubule movement
    actin organization | family ADF
development
  leaf development
    leaf senescence | family SAG
    cuticle development
    stomatal patterning | family EPF
  root development
    root hair growth | family RHD
    lateral root formation | family LBD
  reproduction
    flowering time | family FLT
    petal formation | family MADS
    pollen development | family AMS
    pollen tube growth | family PRK
    seed storage | family CRU
molecular activity
  binding
    chlorophyll binding
    DNA binding
    unfolded protein binding
    zinc binding | family ZFP
    RNA binding | family RBP
  enzyme activity
    peroxidase activity
    methyltransferase activity | family OMT
    glycosyltransferase activity | family UGT
  water channel activity
  ribosome structure
