# Home

Start with [installing](guide/install.md).
