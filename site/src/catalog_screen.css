.whereabouts { display: grid; gap: .2rem; padding-block: .3rem }
