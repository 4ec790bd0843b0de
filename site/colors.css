/* The picture's colors by day. */
main {
  --paper: #fbf4e4;
  --doorway: #43284a;
  --ink: #26324a;
  --pole: #26324a;
  --cord: #d9330f;
  --zenith: #a9dbe6;
  --horizon: #fdf0d2;
  --star: transparent;
  --sun: #fff8dc;
  --halo: #fff5;
  --far-hills: #b9d3d6;
  --snow: #f6f8f0;
  --near-hills: #b3d0b8;
  --forest: #98bfa4;
  --trunk: #80583f;
  --leaves: #3f7d54;
  --lit-leaves: #56965f;
  --grass: #6ca85a;
  --soil: #6b4a37;
  --pebble: #fff2;
  --outline: #26324a70;
  --ferrules: #b8c4d6;
  --cord-edge: #fffc;
}
