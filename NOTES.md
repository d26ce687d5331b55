# Notes

## Open questions about the spec
- **Which end of "priority order" wins?** Taken as a load order: a later mod wins over an earlier one.
- **What if a patch finds other content than it expects?** Taken as a failure of its whole mod, even
  if a later mod would have replaced that file. So a mod's fate never depends on the mods after it.
- **What is "the previous setup" when one pack is installed over another?** The new pack is worked
  out against the plain game and takes the old one's place. Rolling back brings the old pack back.
- **What is a stand-in source?** Taken as a folder inside the pack's, which can be told to be slow or
  to break off.

## Rules that must always hold
1. The files that I get depend only on the pack's order and on which mods succeeded, never on which
   download finished first.
2. A patch is applied only to the content that it expects.
3. I get the whole pack or my previous setup, never a mix, whatever fails. A mod that fails leaves
   none of its files.
4. Rolling back gives me every overwritten file byte for byte, and removes every added one.
5. Paths that differ only in letter case are one file.
6. The report names the mod that really supplied each file.
7. A pack from a stranger can't read outside its own folder, write outside my game or touch my backups.
