// Short ways to write Scalars, for the tests in tests/ and the programs in test/.
import ruleindex { Scalar }

pub fn text(word: Str) -> Scalar { Scalar.of_text(word) }

pub fn int(number: Int) -> Scalar { Scalar.of_int(number) }

pub fn float(number: F64) -> Scalar { Scalar.of_float(number) else panic("not a number") }
