.app { display: flex; flex-direction: column; height: 100dvh }
main { flex: 1; min-height: 0 }
.board { display: flex; flex-direction: column; height: 100% }

.app.stacked { height: auto }
.stacked .board { height: max(30rem, 76svh) }
.alert { margin: 0; border-radius: 0 }
