# Tuning

That is all. If you are stuck, read the [FAQ](../faq.md).
