.shops { display: grid; gap: 1rem; grid-template-columns: repeat(auto-fill, minmax(min(19rem, 100%), 1fr)) }
.shops article { align-content: start }
.heading { display: flex; gap: .5rem; align-items: start }
.heading hgroup { flex: 1; min-width: 0 }
.team { display: grid; gap: .4rem; padding: 0; list-style: none }
.team li { display: flex; gap: .6rem; align-items: center; margin: 0 }
.team .name { flex: 1; min-width: 0 }
.alert { margin: 0 }
