# matchsets

Divides a batch of measured transistors into matched pairs and quartets, as SPEC.md describes.
