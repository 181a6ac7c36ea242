# This scheme has a fault for `check` to find: LWN is both L|WN and LW|N.

segment top
  L   laminate
  LW  linoleum

segment finish
  WN  walnut
  N   natural
