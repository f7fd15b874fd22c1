# costlymap

A map whose keys are revealed in stages of rising cost. It asks for the next stage of a key only
when that's needed to tell two entries apart.
