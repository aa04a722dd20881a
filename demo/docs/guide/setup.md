# Setting up

Then see [tuning](tuning.md).
