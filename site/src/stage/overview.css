.overview { display: block; width: calc(100% - 2.5rem); height: 40px; margin: 0.25rem 1.25rem; overflow: visible; cursor: pointer; touch-action: pan-y }
.links { opacity: 0.3 }
.strips { opacity: 0.7 }
.window { fill: #ffffff26; stroke: white; stroke-width: 1.5; stroke-linejoin: round; vector-effect: non-scaling-stroke }

@media (max-width: 52rem) {
  .overview { width: calc(100% - 1.5rem); margin-inline: 0.75rem }
}
