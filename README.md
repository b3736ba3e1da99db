# Easement Signature Tracker

A TCP console where land agents trace who owns each parcel on a pipeline's route, and learn whose signatures are still needed.
