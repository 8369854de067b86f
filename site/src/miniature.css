canvas { display: block; width: 100%; aspect-ratio: 1 }
