/* The picture's colors by day. */
main {
  --paper: #fbf4e4;
  --doorway: #43284a;
  --lamplight: 0;
  --tile: #f1e6cb;
  --ink: #26324a;
  --pole: #26324a;
  --cord: #d9330f;
  --zenith: #a9dbe6;
  --horizon: #fdf0d2;
  --star: transparent;
  --sun: #fff8dc;
  --halo: #fff5;
  --far-hills: #b9d3d6;
  --snow: #f6f8f0;
  --near-hills: #b3d0b8;
  --forest: #98bfa4;
  --trunk: #80583f;
  --leaves: #3f7d54;
  --lit-leaves: #56965f;
  --grass: #6ca85a;
  --soil: #6b4a37;
  --pebble: #ffffff12;
  --outline: #26324a70;
  --ferrules: #b8c4d6;
  --cord-edge: #fff8;
}

/* The same colors by night. */
main.dark {
  --paper: #13162a;
  --tile: #222747;
  --lamplight: 1;
  --doorway: #f08a1c;
  --pole: #6f7ca8;
  --cord: #ff8a63;
  --zenith: #0e1533;
  --horizon: #35386b;
  --star: #fff9;
  --sun: #e9e8d4;
  --halo: #fff1;
  --far-hills: #272e5a;
  --snow: #4a5286;
  --near-hills: #1f2a4b;
  --forest: #18243e;
  --trunk: #2f2530;
  --leaves: #122c2c;
  --lit-leaves: #193a35;
  --grass: #22483a;
  --soil: #221b24;
  --pebble: #ffffff0c;
  --outline: #fff6;
  --ferrules: #e8edf7;
  --cord-edge: #1a1430a0;
}
