p { margin: 0; padding-left: 0.6rem; border-left: 3px solid #ff7b86; font-size: 0.875rem }
