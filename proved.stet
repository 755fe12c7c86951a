// Only for the prover, which looks for a package's laws under this name. They're in proofs/.

import ./proofs/exactness
