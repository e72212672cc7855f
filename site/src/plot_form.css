.plot-fields { display: grid; grid-template-columns: repeat(3, minmax(0, 1fr)); gap: 0.5rem }
.plot-fields label { font-size: 0.8rem }
.plot-fields input { width: 100%; min-width: 0 }

.planted strong { font-size: 1rem }
