.frame { display: block; width: 100%; overflow: visible; }

.frame-front { --linen: #faf5e7; --hole: #d9cdb0; --wood: #d6a868; --brass: #d2b055; }
.frame-back { --linen: #252b52; --hole: #161a38; --wood: #7d6658; --brass: #8c7f5c; }

.frame-front .cloth { fill: url(#weave-front); }
.frame-front .sag { fill: url(#sag-front); }
.frame-back .cloth { fill: url(#weave-back); }
.frame-back .sag { fill: url(#sag-back); }

.linen { fill: var(--linen); }
.furrow { stroke: var(--hole); stroke-width: 0.8; opacity: 0.4; }
.hole { fill: var(--hole); }

.inner-ring, .outer-ring, .seam, .grain, .sheen { fill: none; stroke-linecap: round; }
.inner-ring { stroke: color-mix(in oklab, var(--wood), black 10%); stroke-width: 14; }
.outer-ring { stroke: var(--wood); stroke-width: 32; }
.seam { stroke: #3a200888; stroke-width: 2; }
.grain { stroke: #5a320c38; stroke-width: 1.6; }
.sheen { stroke: #ffffff2b; stroke-width: 5; }

.clasp {
  fill: var(--brass);
  stroke: color-mix(in oklab, var(--brass), black 30%);
  stroke-width: 2;
}
