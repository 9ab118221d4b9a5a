BAYAAZIPKAEBAgGqIwEBAQGIBwEeAAICAJoDRoEBBgIECJgBkIABkE4A6QWlAmSvD6ACZLsT8ghkjRH8DWSFCp4OZO8BwAhk2APTAWS0BNcMZE6vFGSJBesVZP0I5RBkmQjBB2SHAogCZMIHmghk5hD-CGTsFYoFZLAUTWTYDLMEZNQB1wNkvwjwAWSdDoYKZPsNjhFk8Qi8E2SfArAPZKYC6gVkpgLpBWSfAq8PZPEIuxNk-w2NEWSdDoUKZL8I7wFk1AHYA2TYDLQEZLAUTmTsFYkFZOYQ_QhkwgeZCGSHAocCZJkIwgdk_QjmEGSJBewVZE6wFGS0BNgMZNgD1AFk7wG_CGSFCp0OZI0R-w1kuxPxCGSvD58CZOkFpgJk6gWmAmSwD58CZLwT8QhkjhH7DWSGCp0OZPABvwhk1wPUAWSzBNgMZE2wFGSKBewVZP4I5hBkmgjCB2SIAocCZMEHmQhk5RD9CGTrFYkFZK8UTmTXDLQEZNMB2ANkwAjvAWSeDoUKZPwNjRFk8gi7E2SgAq8PZKUC6QVk
