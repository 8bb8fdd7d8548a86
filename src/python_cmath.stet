// Python's cmath, by way of python_cmath.py. Use ./conversions, which checks what it returns.
import glue
import ./phasor { Complex, Polar }

pub port Cmath {
  rect(phasors: [Polar]) readonly -> List<Complex> fails glue.LibraryError
  polar(phasors: [Complex]) readonly -> List<Polar> fails glue.LibraryError
}
