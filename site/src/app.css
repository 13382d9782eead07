.app { display: flex; flex-direction: column; height: 100dvh }
main { flex: 1; min-height: 0 }
.board { display: flex; flex-direction: column; height: 100% }

.app.stacked { height: auto }
.stacked .board { height: max(30rem, 76svh) }
.alert { margin: 0; border-radius: 0 }

/* A short phone would squeeze the map until its labels were dropped. */
@media (width < 460px) {
  .stacked .board { height: max(37rem, 76svh) }
}
