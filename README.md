# lanepack

A library, with a small command, that packs vehicles into ferry lanes so that they fit, can leave at their ports and keep the ship balanced.
