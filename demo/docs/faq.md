# Questions

Most answers are in [Setting up](guide/setup.md).
