# punctual
A fixed-priority preemptive scheduler on a virtual clock, for trying out control software.
