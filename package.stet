stet 55 sha384:26ddffcae810c9e652173bd82c143449b901fbec22662ef3d37be99e9c436ea6b13803723d2f2c6d0cbd96cded67af8a

// All that this program may access. If its code needs more, stet check says what to add.
limits src/main.stet
  may listen on $--listen
  may read $--root

limits src/fetch/main.stet
  // It only connects to --server. But a socket with a chosen port has to be given a numeric address,
  // and `$--server` would deny the one that a name stands for.
  may connect to anything
  only src/fetch/flows may use net.any_host
  may listen on 0.0.0.0:anything, [::]:anything
  may edit $--out
