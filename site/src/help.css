header { display: flex; align-items: center; justify-content: space-between }
h2 { margin-block: 0 }
h3 { margin-top: 1rem }
li + li { margin-top: 0.5rem }
