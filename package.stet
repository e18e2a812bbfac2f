stet 55 sha384:26ddffcae810c9e652173bd82c143449b901fbec22662ef3d37be99e9c436ea6b13803723d2f2c6d0cbd96cded67af8a

// All that this program may access. If its code needs more, stet check says what to add.
limits src/main.stet
  may read ($--cell or .)/products.json, ($--cell or .)/scenes
  may edit ($--cell or .)/rules, $TMPDIR, /tmp
  // The operator's editor can be any program, and it's the only one that is started.
  may run anything
  only src/editing may use programs
  // A link's own text says which folder it leads to. The lines above still limit what's looked at.
  only src/links may use system.any_path
