.thumbnails { display: flex; flex-wrap: wrap; gap: .5rem; align-items: end }
.thumbnail { width: auto; padding: 0 }
.thumbnail > * { display: block; width: 10rem; height: 7rem; border: 1px solid var(--border); border-radius: var(--radius); object-fit: cover }
.loading { align-content: center; text-align: center }
.enlarged { width: 64rem; max-width: 96vw }
.frame { height: 68dvh; margin-top: .75rem }
