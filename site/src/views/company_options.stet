import ../desk

// The options of a select whose value is a company's position.
pub view CompanyOptions(without: Size? = none) {
  for position, company in desk.group.companies key position {
    if position == without { continue }
    <option value={position}>{company.name}</option>
  }
}
