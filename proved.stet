// Brings the laws about curves into the proof of the package.
import ./curve_laws
