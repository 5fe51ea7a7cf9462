// The papers' halls, for any test that needs one.
import ./hall { Hat }
import ./hanging { hang_hats }
import ./papers { paper }

// This spares a test the 780 trials of the paper's exam. Another seed hangs the same hats
// elsewhere.
pub fn hall_of(number: Int, seed: Int? = none) -> List<Hat> {
  hang_hats(paper(number).hats, seed else paper(number).seed)
}
