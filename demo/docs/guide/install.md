# Installing

Next, [set it up](setup.md), or go [home](../index.md).
