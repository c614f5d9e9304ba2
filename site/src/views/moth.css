.moth {
  display: block;
  flex: none;
  width: var(--moth, 100%);
  height: auto;
  overflow: visible;
  stroke-linecap: round;
  stroke-linejoin: round;
}

[data-species="muslin"] { --fore: #f3ead8; --hind: #d9c9ae; --mark: #5c4a3d; --body: #b79b74; }
[data-species="emperor"] { --fore: #b99ad0; --hind: #f0a552; --mark: #3a2150; --body: #7c5a96; }
[data-species="pygmy"] { --fore: #c3c9d8; --hind: #8d93ad; --mark: #6a3f8f; --body: #e08a3c; }
[data-species="lace_border"] { --fore: #ffffff; --hind: #fbe4ec; --mark: #c98ba2; --body: #dcc5cd; }

[data-species="garden_tiger"] {
  --fore: #7a4a2c;
  --hind: #f4742b;
  --mark: #fff1d6;
  --body: #c4502a;
}

[data-species="cinnabar"] { --fore: #55505e; --hind: #f0404a; --mark: #ff5a5f; --body: #37333f; }
[data-species="china_mark"] { --fore: #e6f3fb; --hind: #9ccaec; --mark: #2f62a8; --body: #6d9bd0; }
[data-species="emerald"] { --fore: #7fd6a4; --hind: #55b887; --mark: #effff3; --body: #d3efd4; }
[data-species="brimstone"] { --fore: #ffe25a; --hind: #f5c93c; --mark: #a8561f; --body: #dca928; }
[data-species="oak_eggar"] { --fore: #b87538; --hind: #96592a; --mark: #fbdc9a; --body: #6f3f1e; }

.fore, .hind, .body { stroke: #21152c88; stroke-width: 1; }
.fore { fill: var(--fore); }
.hind { fill: var(--hind); }
.body { fill: var(--body); }

.marking { fill: none; stroke: var(--mark); stroke-width: 2.8; }
.marking-spots, .marking-streaks { stroke-width: 4.5; }

.feeler { fill: none; stroke: #c9ab7a; stroke-width: 1.4; }
.plume { stroke-width: 6; stroke-dasharray: 0.9 1.6; stroke-linecap: butt; }
