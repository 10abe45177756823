.page { max-width: 110rem; margin: 0 auto; padding: 0 clamp(0.75rem, 2vw, 1.5rem) 2rem }
