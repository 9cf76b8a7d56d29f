// Assembles a spinning rangefinder's packets into sweeps, and straightens the smear that the
// robot's own motion leaves in them.

must only panic explicitly

import ./src/correction
import ./src/stream
