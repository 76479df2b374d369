input[type=search] { width: 11rem }

.cards { display: grid; grid-template-columns: repeat(auto-fill, minmax(min(21rem, 100%), 1fr)); gap: 1.25rem; outline: none }

article { display: flex; flex-direction: column; gap: .75rem; padding: 1rem 1.25rem }
article > header { display: flex; align-items: center; gap: .25rem }
article > footer { display: flex; align-items: center; justify-content: space-between; gap: 1rem; margin-top: auto }
h3 { flex: 1; min-width: 0; margin: 0 .4rem; font-size: 1rem; overflow-wrap: anywhere }
