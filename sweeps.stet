// Assembles a spinning rangefinder's packets into sweeps, and straightens the smear that the
// robot's own motion leaves in them.

must only panic explicitly

import ./src/blind
import ./src/motion
import ./src/stream
