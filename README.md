# modpack

Installs packs of game mods, and rolls them back. SPEC.md says what it is to do.
