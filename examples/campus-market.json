{
  "project": {
    "start": "2027-01-11",
    "deadline": "2027-02-19",
    "features": [
      {"name": "Listings", "value": 20, "tasks": ["Listing pages", "Accounts"]},
      {"name": "Search", "value": 8, "tasks": ["Search page"],
       "simpler": {"name": "Browse by category", "value": 5, "tasks": ["Category filter"]}},
      {"name": "Live chat", "value": 4, "tasks": ["Chat server", "Chat window", "Accounts"],
       "simpler": {"name": "Email the seller", "value": 3, "tasks": ["Email button"]}},
      {"name": "Card payments", "value": 7, "tasks": ["Card checkout", "Refunds"],
       "simpler": {"name": "Pay in person", "value": 4, "tasks": ["Mark as sold"]}},
      {"name": "Photos", "value": 9, "tasks": ["Image storage", "Photo gallery"]},
      {"name": "Seller ratings", "value": 3, "tasks": ["Rating API", "Profile page", "Image storage"]},
      {"name": "Recommendations", "value": 2, "tasks": ["Recommender"]},
      {"name": "Dark mode", "value": 1, "tasks": ["Dark theme"]}
    ],
    "tasks": [
      {"name": "Database", "person": "Ben", "days": 4, "after": []},
      {"name": "Accounts", "person": "Ana", "days": 5, "after": ["Database"]},
      {"name": "Page layout", "person": "Cleo", "days": 5, "after": []},
      {"name": "Listing API", "person": "Ben", "days": 7, "after": ["Database"]},
      {"name": "Listing pages", "person": "Cleo", "days": 7, "after": ["Page layout", "Listing API"]},
      {"name": "Search index", "person": "Ben", "days": 7, "after": ["Listing API"]},
      {"name": "Search page", "person": "Cleo", "days": 4, "after": ["Search index", "Page layout"]},
      {"name": "Category filter", "person": "Cleo", "days": 2, "after": ["Listing pages"]},
      {"name": "Chat server", "person": "Ana", "days": 12, "after": ["Accounts"]},
      {"name": "Chat window", "person": "Cleo", "days": 6, "after": ["Chat server", "Page layout"]},
      {"name": "Email button", "person": "Ana", "days": 1, "after": ["Accounts"]},
      {"name": "Card checkout", "person": "Ana", "days": 14, "after": ["Accounts", "Listing API"]},
      {"name": "Refunds", "person": "Ana", "days": 6, "after": ["Card checkout"]},
      {"name": "Mark as sold", "person": "Ana", "days": 2, "after": ["Accounts", "Listing API"]},
      {"name": "Image storage", "person": "Ben", "days": 5, "after": ["Database"]},
      {"name": "Photo gallery", "person": "Cleo", "days": 4, "after": ["Image storage", "Listing pages"]},
      {"name": "Profile page", "person": "Cleo", "days": 3, "after": ["Accounts", "Image storage"]},
      {"name": "Rating API", "person": "Ana", "days": 7, "after": ["Accounts"]},
      {"name": "Recommender", "person": "Ben", "days": 15, "after": ["Search index"]},
      {"name": "Dark theme", "person": "Cleo", "days": 3, "after": ["Page layout"]},
      {"name": "Final report", "person": "Ana", "days": 2, "after": ["Listing pages"]}
    ]
  }
}
